// - `entry_limit` is the most birds that may go in during any one second.
// - `burst` is how many birds go in during a typical burst, and `lull` how many seconds separate
//   two.
// - `false_dives` and `passes` are how many of each there are for 100 entries.
pub table Difficulty | entry_limit: Int | burst: Int | lull: F64 | false_dives: Int | passes: Int {
  easy               | 3                | 10         | 2.5       | 10               | 6
  medium             | 8                | 32         | 2.2       | 20               | 12
  hard               | 15               | 70         | 1.8       | 32               | 20
  expert             | 25               | 130        | 1.4       | 45               | 30
}
