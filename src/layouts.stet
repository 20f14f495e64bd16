// The routes that work out a layout.
import error
import server/http { SignedIn }
import server/verbs { Verbs }
import ./layout { Board, Layout }

pub fn add_routes(edit router: http.Router<Text>) { router.read("POST /calculate", calculate) }

fn calculate(_: SignedIn<Text>, board: Board) -> Layout { lay_out_or_refuse(board) }

fn lay_out_or_refuse(board: Board) -> Layout {
  layout.lay_out(board) catch e {
    fail error.new(422, reason(board, e.needed), code: "too_narrow")
  }
}

fn reason(board: Board, needed: Int) -> error.Sentence {
  if board.tail_count == 1 {
    return "A tail and two half-pins need a board of at least {needed}/64 in, and this one is {board.width}/64 in."
  }

  "{board.tail_count} tails with full pins of {board.min_pin}/64 in or more need a board of at least {needed}/64 in, and this one is {board.width}/64 in. Use fewer tails or a smaller pin."
}
