// A clock that survives a crash by having a ceiling saved now and then, and not every stamp.
//
// It's a module of its own so that a program with no ceiling doesn't gain a saved type.

pub module

import bytes { Bytes }
import json { Json }

must not panic

// A time that a node's stamps won't pass. It's the only thing that has to be saved.
pub data Ceiling { time: Moment }

Ceiling is Ordered
pub Ceiling is Json, Bytes
