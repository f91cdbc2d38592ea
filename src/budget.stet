// A limit on the work for one request. Two descriptions with n types each can pair them in n * n
// ways, so limiting their size isn't enough.
import error
import server/http

// For the routes that compare descriptions. Their budgets stop them well within this time.
pub const comparing: http.Options = http.Options { cpu: 10s }

pub data Budget { left: Size }

// Fails once the budget is used up, so that a partial answer is never taken for a whole one.
pub fn Budget.spend(edit self, amount: Int) {
  @left = Size.of(@left - amount)
    else fail error.new(422, "Split this draft into smaller ones.", code: "too_complex")
}
