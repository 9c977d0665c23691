// Reading a save that may be damaged.
import json
import ./progress { Progress }

pub fn read_save(text: Str) -> Progress? { json.try_decode<Progress>(text) }
