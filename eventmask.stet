// An event loop whose critical sections can mask kinds of event.

pub module

must be proved
must only panic explicitly

import ./mask

pub type Kind = mask.Kind
pub type Mask = mask.Mask
