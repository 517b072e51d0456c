// The refusals that several routes share, with their statuses and codes.
import error
import ./catalog { Catalog }
import ./interview { Refusal }

pub fn refusal_error(refusal: Refusal) -> error.Error {
  match refusal {
    :not_waiting => error.conflict("this draft has been decided on", code: "decided")
    :finished => error.conflict("this interview has ended", code: "finished")
    :already_opposed => error.conflict("that petition opposes the citizen's aim", code: "opposed")
    :too_many_answers =>
      error.conflict("this interview has too many answers", code: "too_many_answers")
  }
}

pub fn check_open(catalog: Catalog, number: Int) {
  check_published(catalog, number)
  if not catalog.is_open(number) {
    fail error.conflict("that petition has closed", code: "closed")
  }
}

pub fn check_published(catalog: Catalog, number: Int) {
  error.check(catalog.petitions.has(number), "there is no such petition", code: "no_such_petition")
}
