// A post's photo, which its author adds and every member can see.
import calls { Seen, Upload }
import server/backend { After, Request, Tx, User }
import server/backend_uploads { SavedFile }
import server/http
import ./access
import ./picture_size
import ./state { database, Photo, State }

// A browser needs memory for each pixel, however few bytes the file has.
const max_side = 2000

export mutation set(_user: User, id: Text, photo: Upload<3_000_000>) -> After<NewPhoto, ()> {
  After(NewPhoto { post_id: id, photo })
}

data NewPhoto { post_id: Text, photo: Upload<3_000_000> }

NewPhoto is backend_uploads.Change {
  fn save(self, user: User, edit db: State, edit tx: Tx, file: SavedFile) {
    claim if succeeds {
      picture_size.longest_side(@photo.bytes) is some(side) and side <= 2000
    }

    var post = access.post_to_change(db, user, @post_id)
    if not file.is_picture() { fail calls.invalid("That file isn't a picture.") }
    check_size(@photo.bytes)
    post.photo = Photo { version: tx.new_id(), file: copy file }
    db.posts.put(@post_id, post)
  }
}

fn check_size(picture: [u8]) {
  side = picture_size.longest_side(picture)
    else fail calls.invalid("That picture's size can't be told. It may be damaged.")
  if side > max_side {
    fail calls.invalid("A photo can't be over {max_side.with_commas()} pixels wide or high.")
  }
}

export mutation remove(user: User, edit db: State, id: Text, version: Seen<Text?>) {
  var post = access.post_to_change(db, user, id)
  version.check_unchanged(post.photo?.version)
  post.photo = none
  db.posts.put(id, post)
}

pub fn send(caller: http.SignedIn<Text>, edit out: http.Stream, request: Request, id: Str) {
  folder = database.upload_folder()
  backend_uploads.send(request, caller, database.state(), folder, edit out, (db, user) => {
    access.post(db, user, id).photo?.file else fail calls.not_found()
  })
}
