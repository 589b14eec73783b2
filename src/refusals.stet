// An error's own message is logged, so it can't have text from outside. These refusals can, since
// theirs only goes to the caller.
import error
import json
import server/http

pub fn bad_request(logged: Literal, message: Str) -> error.Error {
  error.with_sentence(error.bad_request("{logged}"), `{message}`, [("message", Text(message))])
}

pub fn respond(request: http.Request, e: error.Error) -> http.Response {
  some((_, [("message", message)])) = e.sentence() else return http.json_errors(request, e)
  http.json(e.status, json.object().text("error", message).finish())
}
