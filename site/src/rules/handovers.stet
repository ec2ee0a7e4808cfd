// Finds the nights that a merge would give to someone else. A file can't show whether its swap is
// new or was called off, so these are shown before the merge.
import time { Date }
import ./name { Name }

pub data Handover { key date: Date, mine: Name?, theirs: Name }
