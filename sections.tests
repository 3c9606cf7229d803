// None opens a section, and a number picks one of the open ones to remove.
test "sections agree with a plain list" (steps: List<u8?>) {
  var sections = Sections.new(1), open = List<Section>(), ended = List<Section>(), most_open = 0
  for step in steps {
    if step is some(pick) and not open.is_empty() {
      section = open.remove(Int(pick) % open.size)
      sections.remove(section)
      ended.push(section)
    } else {
      open.push(sections.add(Mask.empty(), Mask.empty()))
    }

    most_open = max(most_open, open.size)
    expect sections.links.size == most_open
    expect open.all(section => sections.has(section))
    expect not ended.any(section => sections.has(section))
    for section in open + ended {
      expect sections.is_innermost(section) == (open.last() == section)
    }
  }
}
