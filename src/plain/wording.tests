// A sentence's wording is its words with one space between them, so rewrapping doesn't change it.
import xxh

fn of(sentence: [u8]) -> List<u8> { sentence.words().list().join(" ") }

pub fn is_same(a: [u8], b: [u8]) -> Bool { of(a) == of(b) }
pub fn hash(sentence: [u8]) -> u64 { xxh.xxh64(of(sentence)) }
