// A post's photo, and its author's buttons for it.
import calls
import icons { Icon }
import uploads
import widgets/dialog
import ../../src/photos
import ../../src/posts { Post }
import ./shrink

// The version is in the address so that a new photo replaces the one on the screen.
pub view Photo(post_id: Str, version: Str, ...img) {
  <img src="/photos/{post_id}?version={version}" loading="lazy" .../>
}

pub view PhotoEditor(post: Post) {
  live decision = calls.deciding_on(post.photo)

  <uploads.DropZone class.empty={post.photo is none} on.files={upload(post.id, value)}>
    if post.photo is none { <p>"Show the others how yours came out."</p> }
    <div class="row">
      <uploads.FileButton accept="image/*" multiple={false} on.files={upload(post.id, value)}>
        <Icon name={icons.camera}/>
        if post.photo is none { "Add a photo" } else { "Change the photo" }
      </uploads.FileButton>
      if post.photo is not none {
        <button
          class="ghost"
          on.click={
            if await dialog.confirm("Remove this photo?", accept: "Remove", is_destructive: true) {
              await Server.photos.remove(post.id, @decision.seen)
            }
          }
        >
          "Remove the photo"
        </button>
      }
    </div>
    <uploads.UploadList group={post.id}/>
  </uploads.DropZone>
}

action upload(post_id: Text, files: List<File>) {
  overlap if running

  file = files.first() else return
  _ = await uploads.send(
    file,
    () => await Server.photos.set(post_id, await shrink.to_jpeg(file)),
    group: post_id,
  )
}
