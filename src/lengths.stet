// The units in which lengths are given on the command line and shown in a report.

pub table LengthUnit | symbol: Str | per_morgan: F64 {
  morgans            | "morgans"   | 1.0
  centimorgans       | "cM"        | 100.0
}
