// The body of a request that returns or revokes a paper, or voids a payment.
import json { Json }
import ../paper { Remark }

pub data Grounds is Json { reason: Remark }
