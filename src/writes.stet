// The changes that a request can make to what's saved.
import ./addresses { Address }
import ./drafts { Draft }
import ./names { Name }
import ./previews { Preview }

pub type Write =
  | register(batch: [Address])
  | unregister(name: read Name)
  | commit(draft: read Draft, shown: Frozen<Preview>?)  // `shown` is none for a plain COMMIT.
