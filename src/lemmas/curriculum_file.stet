// Lemmas that help to prove the claims in src/curriculum_file.stet.
part of curriculum_file

// Only requirements are understood under a heading, and each of those is kept.
proof fn nothing_is_passed_over(
  maneuvers: [Maneuver],
  maneuver: Maneuver,
  written: [Line],
  head: Int,
) {
  require is_as_written(maneuvers, maneuver, written, head)
  require every at in 0..written.size { is_understood(written, at) }
  claim requires_all_listed(maneuvers, maneuver, written, head)
}
