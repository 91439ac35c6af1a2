// The rule for a whole circuit: whether its readings prove that every point of it is dead.
import json { Json }
import sql { Row }
import ./settling

pub type Status = unproved | dead | live | closed
pub Status is Json
pub Status is Row

// A conductor, and its latest reading that counts.
pub data Point is Row { conductor: Text, reading_id: Int?, status: settling.Status? }
pub Point is Json { writes_null = true }
