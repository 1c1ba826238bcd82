part of matching

// Later steps don't change how a stretch ended.
proof fn stays_all_back(
  steps: [Step],
  longer: [Step],
  changes: [Change],
  scan_times: [Moment],
  noise: Int,
) {
  require steps.is_prefix_of(longer)
  claim every index in 0..steps.size {
    if ends_all_back(steps, index, changes, scan_times, noise) {
      ends_all_back(longer, index, changes, scan_times, noise)
    }
  }
}
