// The names that someone has joined as one person. Nothing here joins any by guess.
import json { Json }
import ./step { Signer }
import ./typed_text { is_filled_in, name_key }

// They're called by the first of their names. A name stays here even if no receipt has it any more,
// since a join belongs to the spelling.
pub data Person is Json { names: List<Text> }
pub data People is Json { joined: List<Person> = [] }

fn Person.has(self, name: Str) -> Bool {
  key = name_key(name)
  @names.any(own => name_key(own) == key)
}

fn People.find(self, name: Str) -> Int? { @joined.find_where(person => person.has(name)) }

// All the names of whoever has this one, starting with the one that they're called by.
pub fn People.names_of(self, name: Str) -> List<Text> {
  if @find(name) is some(index) { @joined[index].names } else { [name.trim()] }
}

// Two blanks are never taken for the same person, whatever has been joined.
pub fn People.are_one(self, a: Signer, b: Signer) -> Bool {
  claim if result { a.is_named() and b.is_named() }
  claim if @joined.is_empty() { result == a.has_same_name(b) }

  a.has_same_name(b) or @are_joined(a.name, b.name) and a.is_named() and b.is_named()
}

fn People.are_joined(self, a: Str, b: Str) -> Bool { @find(a) is some(index) and @find(b) == index }

// The person keeps the name that they were called by, which is `a` if neither had been joined.
pub fn People.join(edit self, a: Str, b: Str) {
  claim if not is_filled_in(a) or not is_filled_in(b) { identical(self, old self) }

  if not is_filled_in(a) or not is_filled_in(b) { return }
  if name_key(a) == name_key(b) or @are_joined(a, b) { return }
  names = if @find(a) is none and @find(b) is not none {
    @names_of(b) + @names_of(a)
  } else {
    @names_of(a) + @names_of(b)
  }

  @joined.retain(person => not person.has(a) and not person.has(b))
  @joined.push(Person { names })
}

// The same joins, made afresh. An older case may have two names that now match, under one person or
// under two, who are then one.
pub fn People.rejoined(self) -> People {
  var people = People {}
  for person in @joined {
    names = person.names.filter(name => is_filled_in(name))
    for name in names { people.join(names[0], name) }
  }

  people
}

pub fn People.call_by(edit self, name: Str) {
  index = @find(name) else return
  @joined[index].names.sort_by(own => name_key(own) != name_key(name))
}

// The person's other names stay joined.
pub fn People.take_out(edit self, name: Str) {
  for edit person in @joined { person.names.retain(own => name_key(own) != name_key(name)) }
  @joined.retain(person => person.names.size > 1)
}
