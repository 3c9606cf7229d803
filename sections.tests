// None opens a section, and a number picks one of the open ones to remove.
test "sections agree with a plain list" (steps: List<u8?>) {
  var sections = Sections.new(1), open = List<Section>(), ended = List<Section>(), most_open = 0
  for step in steps {
    if step is some(pick) and not open.is_empty() {
      section = open.remove(Int(pick) % open.size)
      sections.remove(section)
      ended.push(section)
    } else {
      open.push(sections.add(Mask.empty(), Mask.empty()))
    }

    most_open = max(most_open, open.size)
    expect sections.links.size == most_open
    expect open.all(section => sections.has(section))
    expect not ended.any(section => sections.has(section))
    for section in open + ended {
      expect sections.is_innermost(section) == (open.last() == section)
    }
  }
}

test "a kind is held until the last section that asked for it ends" (
  masks: List<Mask>,
  picks: [u8; 8],
) {
  var sections = Sections.new(1), open = List<Section>()
  for _ in 0..2 {
    for kinds in masks + [Mask.all(), Mask.all()] { open.push(sections.add(kinds, Mask.empty())) }
    while not open.is_empty() {
      expect sections.held() == Mask.of(open.flat_map(section => section.kinds.kinds()))
      sections.remove(open.remove(Int(picks[open.size % 8]) % open.size))
    }

    expect sections.held() == Mask.empty()
  }
}
