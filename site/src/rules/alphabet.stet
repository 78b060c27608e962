import json { Json }
import ./naskh
import ./shapes { Shape }

pub table Letter | symbol: Str | title: Str | arabic_title: Str | shape: Shape {
  alif           | "ا"         | "Alif"     | "ألف"             | naskh.alif
  ba             | "ب"         | "Bāʾ"      | "باء"             | naskh.ba
  ta             | "ت"         | "Tāʾ"      | "تاء"             | naskh.ba
  tha            | "ث"         | "Thāʾ"     | "ثاء"             | naskh.ba
  jim            | "ج"         | "Jīm"      | "جيم"             | naskh.jim
  hha            | "ح"         | "Ḥāʾ"      | "حاء"             | naskh.jim
  kha            | "خ"         | "Khāʾ"     | "خاء"             | naskh.jim
  dal            | "د"         | "Dāl"      | "دال"             | naskh.dal
  dhal           | "ذ"         | "Dhāl"     | "ذال"             | naskh.dal
  ra             | "ر"         | "Rāʾ"      | "راء"             | naskh.ra
  zay            | "ز"         | "Zāy"      | "زاي"             | naskh.ra
  sin            | "س"         | "Sīn"      | "سين"             | naskh.sin
  shin           | "ش"         | "Shīn"     | "شين"             | naskh.sin
  sad            | "ص"         | "Ṣād"      | "صاد"             | naskh.sad
  dad            | "ض"         | "Ḍād"      | "ضاد"             | naskh.sad
  tah            | "ط"         | "Ṭāʾ"      | "طاء"             | naskh.tah
  zah            | "ظ"         | "Ẓāʾ"      | "ظاء"             | naskh.tah
  ayn            | "ع"         | "ʿAyn"     | "عين"             | naskh.ayn
  ghayn          | "غ"         | "Ghayn"    | "غين"             | naskh.ayn
  fa             | "ف"         | "Fāʾ"      | "فاء"             | naskh.fa
  qaf            | "ق"         | "Qāf"      | "قاف"             | naskh.qaf
  kaf            | "ك"         | "Kāf"      | "كاف"             | naskh.kaf
  lam            | "ل"         | "Lām"      | "لام"             | naskh.lam
  mim            | "م"         | "Mīm"      | "ميم"             | naskh.mim
  nun            | "ن"         | "Nūn"      | "نون"             | naskh.nun
  ha             | "ه"         | "Hāʾ"      | "هاء"             | naskh.ha
  waw            | "و"         | "Wāw"      | "واو"             | naskh.waw
  ya             | "ي"         | "Yāʾ"      | "ياء"             | naskh.ya
}

pub Letter is Json
