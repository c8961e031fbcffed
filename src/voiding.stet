// A movement or a shipment is never edited or deleted. A wrong one is voided, and then stays on
// record and stops counting.
import json { Json }
import sql { Row }
import ./terms { Reason }

pub data Voiding is Json { reason: Reason }

// These are all none for a record that counts.
pub data Void is Json, Row { voided_by: Int?, voided_at: Moment?, void_reason: Text? }
