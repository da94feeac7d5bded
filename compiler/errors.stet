// Why a sheet was refused.

import scan { LineIndex }

pub type Problem = syntax | unknown_name | duplicate_name | wrong_kind | token_cycle

// Lines and columns are counted from 1.
pub data CompileError { problem: Problem, message: Text, line: Int, column: Int }

pub fn error_at(lines: LineIndex, offset: Size, problem: Problem, message: Str) -> CompileError {
  position = lines.position(offset)
  CompileError { problem, message, line: position.line, column: position.column }
}
