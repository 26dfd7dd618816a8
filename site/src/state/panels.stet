// The shelf and the order form, which open over the table, one at a time.
pub type Panel = shelf | form

pub var shown: Panel? = none

pub fn open(panel: Panel) { @shown = panel }

pub fn close() { @shown = none }
