// A trial's result in words, for both the clock and the notebook, which each style it.
import ../rules/verdict { Verdict, describe_camps }

pub view VerdictView(verdict: Verdict) {
  <b class.lucky={verdict is :lucky(_)}>{verdict.headline()}</b>
  if verdict is :not_in_step(sizes) { " " <small>{describe_camps(sizes)}</small> }
}
