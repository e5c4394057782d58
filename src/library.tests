fn complaint(text: Str) -> Text {
  var library = Library()
  library.add("f", text) catch mistake { return "{mistake}" }
  "none"
}

expect complaint("rule r: A(n) for k in 1..n => I(k)\ntransform A(n) = F(n)") == "none"
expect complaint("transform F(n) = I(n)") == "f:1:11: F is already defined"
expect complaint("transform kron = I(1)") == "f:1:11: kron is already defined"
expect complaint("transform A(n) = A(n)") == "f:1:18: A isn't defined"
expect complaint("rule r: I(n) => I(n)") == "f:1:6: I isn't a transform"

expect complaint("rule r: F(n, k) => I(n)")
  == "f:1:6: r doesn't have one pattern for each parameter of F"

expect complaint("rule r: F(n) let k = k => I(n)") == "f:1:22: k isn't defined"
