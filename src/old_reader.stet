// The Python reader that logs.stet replaces. old_reader.py answers the port.

pub data OldRow { time: F64, temperature: F64, field: F64, current: F64, voltage: F64? }
pub data Refused { line: Int }

pub port OldReader {
  read(contents: [u8]) readonly -> List<OldRow> fails Refused
}
