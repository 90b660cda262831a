// The names that the planner, the coordinator and the vendors all use.

pub type WeddingName = Text where is_name(it)

fn is_name(text: Str) -> Bool {
  1 <= text.size <= 64 and text.bytes.all(c => c is 'a'..='z' | '0'..='9' | '-')
}

expect WeddingName.of("lee-kim-2") is not none
expect WeddingName.of("a".repeat(64)) is not none
expect WeddingName.of(each("", "Lee", "lee kim", "a".repeat(65)[..])) is none
