// `entry_limit` is the most birds that may go in during any one second.
pub table Difficulty | entry_limit: Int {
  easy               | 3
  medium             | 8
  hard               | 15
  expert             | 25
}
