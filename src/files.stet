// The routes for a ticket's attachments.
import json { Json }
import logging
import server/http { Created, Reply, Request, Response, SignedIn }
import server/private_rows { Private }
import server/verbs { Verbs }
import ./access
import ./readable
import ./state { Attachment, confidential, database, max_file_size }

pub fn add_routes(edit router: http.Router<Text>) {
  router.with(http.Options { max_body: max_file_size }, group => {
    group.write("POST /tickets/:id/attachments", attach)
  })

  router.read("GET /tickets/:id/attachments/:file/original", download_original)
}

data AttachmentView is Json {
  id: Text,
  name: Text,
  size: Size,
  withheld: Bool,
  attached_at: Moment,
}

fn view(id: Str, name: Str, file: Attachment) -> AttachmentView {
  AttachmentView {
    id,
    name,
    size: file.size,
    withheld: not file.is_text,
    attached_at: file.attached_at,
  }
}

type FileName = Text
  where 1 <= it.size <= 255, it.bytes.all(byte => byte >= ' '), "can't have control characters"

data NewFile is http.Query { name: FileName }

fn attach(
  caller: SignedIn<Text>,
  request: Request,
  id: Str,
  new: NewFile,
  body: http.Body,
) -> Response {
  employee = access.permit(caller, :attach)
  is_text = readable.as_text(body.bytes) is not none
  database.write(request, caller, (state, tx) => {
    _ = access.ticket(state, employee, id)
    file_id = tx.new_id()
    file = Attachment {
      name: Private(tx.user_id, copy new.name),
      size: body.bytes.size,
      is_text,
      attached_at: tx.now,
    }

    state.attachments.insert((id, file_id), file)
    state.originals.insert((id, file_id), Private(confidential, copy body.bytes))
    Created(view(file_id, new.name, file)).respond()
  })
}

fn download_original(caller: SignedIn<Text>, request: Request, id: Str, file: Str) -> Response {
  viewer = access.viewer_for(caller)
  original = database.read(request, state => access.original(state, viewer, (id, file)))
  logging.info("original fetched", [
    ("officer", "{caller.id}"),
    ("ticket", "{id}"),
    ("file", "{file}"),
  ])
  http.user_file_download("application/octet-stream", original.name, take original.bytes)
}
