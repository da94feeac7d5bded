# Component style resolver

A library for C++ toolkits that compiles themes, tokens and style rules, and resolves a widget's appearance.
