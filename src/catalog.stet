// Types of bracket, and the reaches that they can make.
import ./shaft { Length }

// A bracket of this type can be adjusted to any reach from `shortest` to `longest`.
pub data BracketType { name: Text, shortest: Length, longest: Length }
  where 0 <= shortest <= longest
