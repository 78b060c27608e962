// The student's choice of nib, which the browser remembers.
import json { Json }
import storage
import ../drawing/nib { Angle }

// In hundredths of a millimeter. With the widest nib, every letter just fits the sheet.
pub type Width = Int where 160 <= it <= 360

data Pen { width: Width = 320, angle: Angle = 60 }
Pen is Json

live saved = storage.slot("pen", Pen {})

pub live width: Width = @saved.value.width
pub live angle: Angle = @saved.value.angle

pub fn set_width(chosen: Width) { @saved.change(it => it.width = chosen) }
pub fn set_angle(chosen: Angle) { @saved.change(it => it.angle = chosen) }
