The button's padding is 8 pixels.

background is #8ab4f8 in theme dark
  set by `Dialog Button.primary` on line 13
  through $accent, from theme base on line 4
  through $blue, from theme dark on line 5
  `Button:disabled` on line 12 matches Button[2], but is less specific
  depends on no state

The Button's hover state changed: nothing to do.
The Dialog's active state changed: restyled.

color is #3c4043 in theme dark
  inherited from Dialog[1], where it's set by `Dialog:!active` on line 14
  through $gray, from theme dark on line 5
  depends on active of Dialog[1]
