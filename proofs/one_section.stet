// What a section can count on from its beginning to its end, whatever else the program does.

part of proved

pub data SectionHistory { delivered: List<Event<Int>>, is_restored: Bool }

// Whatever is unmasked or done with the other tokens meanwhile, a section is never interrupted by
// its kinds, and restoring its token brings back the mask from before it.
pub fn run_section(
  edit events: EventLoop<Int>,
  edit others: List<Token>,
  kinds: Mask,
  steps: [Step],
) -> SectionHistory {
  proved require are_outstanding(events, others)

  claim every event in result.delivered { not kinds.has(event.kind) }
  claim if result.is_restored { events.current_mask() == (old events).current_mask() }
  claim if steps.all(step => step is not :mask(_)) { result.is_restored }

  token = events.mask(kinds)
  spec own = section_of(token)
  var delivered = List<Event<Int>>()
  for at, step in steps {
    invariant events.sections().has(own)
    invariant if steps[..at].all(done => done is not :mask(_)) { events.sections().last() == own }
    invariant every other in others { section_of(other) != own }

    if take_step(edit events, edit others, step) is :delivered(event) { delivered.push(event) }
  }

  match events.restore(token) {
    :restored => SectionHistory { delivered, is_restored: true }
    :refused(returned, _) => {
      others.push(returned)
      SectionHistory { delivered, is_restored: false }
    }
  }
}

// Whatever is done with the other tokens meanwhile, and however often another loop refuses it, a
// token can still be abandoned on its own loop. This returns whether it was.
pub fn abandon_section(
  edit events: EventLoop<Int>,
  edit elsewhere: EventLoop<Int>,
  edit others: List<Token>,
  kinds: Mask,
  steps: [Step],
) -> Bool {
  proved require elsewhere.id() != events.id()
  proved require are_outstanding(events, others)

  claim result
  claim identical(elsewhere, old elsewhere)

  var token = events.mask(kinds)
  spec own = section_of(token)
  for step in steps {
    invariant section_of(token) == own and events.sections().has(own)
    invariant every other in others { section_of(other) != own }

    _ = take_step(edit events, edit others, step)
    match elsewhere.abandon(token) {
      :abandoned => return false
      :refused(returned, _) => token = returned
    }
  }

  match events.abandon(token) {
    :abandoned => true
    :refused(returned, _) => {
      others.push(returned)
      false
    }
  }
}

// Whether each token is another loop's, or has its section open on this one. Real tokens always do,
// and this is how the prover knows that none of them is a copy of the next token to be issued.
spec fn are_outstanding(events: EventLoop<Int>, tokens: [Token]) -> Bool {
  every token in tokens {
    section_of(token).loop_id != events.id() or events.sections().has(section_of(token))
  }
}
