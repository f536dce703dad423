// Where a trip, and a request to ride in it, have got to.

pub type Phase = upcoming | left | canceled

// The driver declines a request, or removes a passenger. Someone who leaves by themselves, at
// either stage, has withdrawn.
pub type Status = waiting | accepted | declined | removed | withdrawn

// Whether they have a seat, or may still be given one.
pub fn Status.is_open(self) -> Bool { self is :waiting | :accepted }

// What someone is to a trip. An asker has asked to ride at some time, but has no seat now.
pub type Part = driver | passenger | asker | stranger
