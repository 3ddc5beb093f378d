// The iwi's own policy on whether whāngai (customary adoption) counts as descent.
import json { Json }
import ./descent { Wording }

// Under `case_by_case`, a whāngai link counts once the committee has accepted it.
pub type WhangaiRule = counts | case_by_case | does_not_count

pub data Policy { whangai: WhangaiRule, wording: Wording }
pub Policy is Json

// The policy in force, and the motion that adopted it. Earlier ones are in their own motions.
pub data Adopted { policy: Policy, motion: Text }

pub data Acceptance { motion: Text }
