// A value that closes itself, and a fake that records the order in which they do.

pub port Closer {
  close(name: Str)
}

pub unique type Resource { pub name: Text } cleanup Closer.close(name)

pub fn Resource.new(name: Str) -> Resource { Resource { name } }

pub data FakeCloser { closed: List<Text> = [] }

pub FakeCloser is Closer {
  fn close(edit self, name: Str) { @closed.push(name) }
}
