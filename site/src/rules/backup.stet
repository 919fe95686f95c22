// A whole library with its results, as it's kept in a file.
import json { Json }
import ./library { Library }
import ./runs { Run }

pub data Backup { library: Library, runs: List<Run> }
pub Backup is Json { is_saved = true }
