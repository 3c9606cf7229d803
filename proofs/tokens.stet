// Tokens and open sections stay matched, one to one.

part of proved

// Unless it's discarded, a token is used up exactly when its section ends. So no open section is
// left without its token, no token outlasts its section, and another loop's tokens are all kept.
pub fn follow_tokens(edit events: EventLoop<Int>, edit tokens: List<Token>, steps: [Step]) {
  claim every section: Section {
    spare_tokens(events, tokens, section) <= spare_tokens(old events, old tokens, section)
  }

  claim if steps.all(step => step is not :discard(_)) {
    every section: Section {
      spare_tokens(events, tokens, section) == spare_tokens(old events, old tokens, section)
    }
  }

  for step in steps { _ = take_step(edit events, edit tokens, step) }
}

// How many tokens the program holds for a section, less the one that it needs if that's open here.
spec fn spare_tokens(events: EventLoop<Int>, tokens: [Token], section: Section) -> Int {
  held = tokens.count(token => section_of(token) == section)
  if events.sections().has(section) { held - 1 } else { held }
}

// Whether a step accounts for what became of a section's spare tokens.
spec fn explains_tokens(step: Step, before: Int, after: Int) -> Bool {
  if step is :discard(_) { after <= before } else { after == before }
}
