// The routes by which reviewers ask for more information, and the applicant answers.
import error
import json { Json }
import server/http { Created, Reply, Request, Response, SignedIn }
import server/verbs { Verbs }
import ./access { Secret, Viewer }
import ./application { Number }
import ./descent { Wording }
import ./inquiry { Inquiry, Message }
import ./state { database, State }

pub fn add_routes(edit router: http.Router<Text>) {
  router.write("POST /applications/:applicant/lines/:line/requests", ask)
  router.write("POST /application/lines/:line/requests/:number/answer", answer)
}

pub data InquiryView { line: Int, request: Int, question: Message, answer: Message? }
pub InquiryView is Json

// Returns the requests about a line that the viewer may read, oldest first. They're numbered among
// themselves, since a gap would tell an elder that the committee has asked something. The applicant
// reads them all, so their numbers are the ones that `answer` takes.
pub fn about_line(state: State, viewer: Viewer, applicant: Str, at: Size) -> List<InquiryView> {
  var views = List<InquiryView>()
  for inquiry in state.inquiries.all().under((applicant, at)).values() {
    question = viewer.read(inquiry.question) else continue
    views.push(InquiryView {
      line: at + 1,
      request: views.size + 1,
      question,
      answer: inquiry.answer.map(secret => viewer.open(secret)),
    })
  }

  views
}

data NewMessage is Json { text: Wording }
data Asked is Json { request: Int }

fn ask(
  caller: SignedIn<Text>,
  request: Request,
  applicant: Str,
  line: Number,
  new: NewMessage,
) -> Response {
  database.write(request, caller, (state, tx) => {
    viewer = access.writer_for(state, tx)
    at = line - 1
    hapu = access.asks_for(state, viewer, applicant, at)
    question = Secret(Message { text: new.text, at: tx.now }, applicant: applicant, hapu: hapu)
    index = state.inquiries.count_under((applicant, at))
    state.inquiries.insert((applicant, at, index), Inquiry { hapu, question })
    Created(Asked { request: about_line(state, viewer, applicant, at).size }).respond()
  })
}

fn answer(
  caller: SignedIn<Text>,
  request: Request,
  line: Number,
  number: Number,
  new: NewMessage,
) -> Response {
  database.write(request, caller, (state, tx) => {
    applicant = tx.user_id
    key = (applicant, line - 1, number - 1)
    var inquiry = error.found(state.inquiries.get(key))
    if inquiry.answer is not none {
      fail error.conflict("it has been answered", code: "answered")
    }

    message = Message { text: new.text, at: tx.now }
    inquiry.answer = Secret(message, applicant: applicant, hapu: inquiry.hapu)
    state.inquiries.put(key, inquiry)
    http.empty(204)
  })
}
