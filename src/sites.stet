import unicode

// Two rows name the same site if their keys are equal. The name is as the row spelled it.
pub data Site { name: Text, key: Text }

pub fn Site.new(name: Str) -> Site { Site { name, key: unicode.name_key(name) } }

expect Site("ZÜRICH").key == Site("Zürich").key
