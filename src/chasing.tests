// The chaser is tested through the intake, in intake.tests, which needs this to see inside it.
pub fn awaited_in(chaser: Chaser) -> List<Int> {
  held = List.filled_by(chaser.slots.size, index => chaser.start + index)
  held.filter(z => chaser.slots[z - chaser.start] is :awaited(_))
}
