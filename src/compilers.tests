expect Compiler.rustc.compared(each("/a/b", "//a///b", "/./a/././b/.", "/a/.//b/")) == "/a/b"
expect Compiler.rustc.compared(each("", "/", "/.", "//./.")) == ""
expect Compiler.rustc.compared(each("./a", ".//a", "././a")) == "./a"

test "rustc keeps every other name" {
  path = each(".", "a", "/a/..", "/a/../a", "/a/.b", "/a./b", "/a/...", "/é/. ")
  expect Compiler.rustc.compared(path) == path
}

test "GCC compares a path as it's spelled" (path: Text) {
  expect Compiler.gcc.compared(path) == path
}
