// What a haul takes over from its notes.
part of haul

pub proof fn id_is_unique(haul: Haul, id: Int) {
  claim times_in(haul.root, id) == times_in(haul.notes.root, id) <= 1

  notes.id_is_unique(haul.notes, id)
  weights.weighing_keeps_ids(haul.notes.root, Setting {}, haul.root, id)
}

pub proof fn depth_is_limited(haul: Haul) {
  claim is_within(haul.root, max_steps)

  notes.depth_is_limited(haul.notes)
  weights.weighing_keeps_depth(haul.notes.root, Setting {}, haul.root, max_steps)
}
