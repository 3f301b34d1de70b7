# What several scripts share. It has no #! line, so it isn't run as a test.

# many COUNT PREFIX PIECE SUFFIX prints a line with COUNT copies of the piece.
many() {
  awk -v count="$1" -v prefix="$2" -v piece="$3" -v suffix="$4" 'BEGIN {
    printf "%s", prefix
    for (i = 0; i < count; i++) printf "%s", piece
    print suffix
  }'
}
