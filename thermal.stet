// A driver for a handheld receipt printer's thermal head and paper motor.

pub module

import ./row

pub type Row = row.Row
