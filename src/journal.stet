// What a simulation tells about its run, in the order that it happened.
import ./audit { Finding }
import ./feeds { Edit }
import ./millis { Millis }
import ./reader { ReadId }
import ./reads { Delivery }
import ./scenario { Fault, ReaderId, SiteId }
import ./search { Choice }
import ./wishes { Evidence, Rank }

pub data Entry { at: Millis, what: Happening }  // `at` is the true time.

pub type Happening =
  | edited(SiteId, Edit, author: ReaderId?)
  | edit_refused(SiteId, sample: Text, Refusal)
  | retired(SiteId)
  | crashed(SiteId, length: Millis)
  | restarted(SiteId)
  | disturbed(Fault, length: Millis)
  | reading(ReaderId, ReadId, ReadStep)

pub type Refusal = down | retired

pub type ReadStep =
  | began(sample: Text)
  | asked(SiteId, Choice)
  | overdue(SiteId)
  | disappointed(SiteId, Evidence, Rank?)
  | met(SiteId, Delivery, Finding)
  | failed(delay: Millis, closest: Evidence?)

pub data Traffic { sent: Size, lost: Size }
