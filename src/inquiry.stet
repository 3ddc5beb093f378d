// A private request for more information about one line, and the applicant's answer.
import json { Json }
import ./access { Secret }
import ./descent { Wording }

pub data Message { text: Wording, at: Moment }
pub Message is Json

// `hapu` is the one whose elders asked. It's none if the committee did, and then no elder sees it.
pub data Inquiry { hapu: Text?, question: Secret<Message>, answer: Secret<Message>? = none }
