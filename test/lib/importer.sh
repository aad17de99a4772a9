# For scripts that use the package as a new program would. A release there proves some of the
# package's claims again, by stricter rules than here, so `stet prove` can't stand in for it.

folder=$(mktemp -d)
trap 'rm -rf "$folder"' EXIT
package=$PWD
stet new "$folder/app" tool empty >&2
(cd "$folder/app" && stet add "$package" local/flipdot >&2)

# Releases the program that's on standard input, as $app.
app=$folder/app/out/app
release() (
  cd "$folder/app"
  cat > src/main.stet
  stet release -o out/app >&2
)
