// What the browser keeps of the sheet, from one visit to the next.
import json { Json }
import ./forms { Glyph }
import ./progress { Stage }

pub data Sheet { glyph: Glyph, stage: Stage }
pub Sheet is Json { is_saved = true }

pub fn to_text(sheet: Sheet) -> Text { json.encode(sheet) }
pub fn from_text(text: Str) -> Sheet? { json.try_decode<Sheet>(text) }
