#!/bin/sh
set -eu

# Builds the library for C, and runs its callers. It starts in the package's folder. This build
# has no proofs, so it stays out of dist/, where it would replace a release.
stet build --lib c leave.stet -o tmp/hosts/c

compile() {
  cc -O2 -Wall -Wextra -Werror -iquote tmp/hosts/c "hosts/c/$1.c" \
    tmp/hosts/c/leave_rt.c tmp/hosts/c/libleave.a -pthread -o "tmp/hosts/$1"
}

# Takes a request's dates, and the exit code and the end of the message that it should get.
expect_answer() {
  code=0
  answer=$(tmp/hosts/demo "$1" "$2" 2>&1) || code=$?
  case "$code:$answer" in
    "$3:"*"$4") ;;
    *) echo "$1 to $2 gave $code: $answer" >&2; exit 1 ;;
  esac
}

# Prints README.md's block of code in this language.
readme_block() {
  sed -n "/^\`\`\`$1\$/,/^\`\`\`\$/p" README.md | sed '1d;$d'
}

# README.md shows the example, apart from its opening comment, and what it prints.
compile example
readme_block c > tmp/hosts/example.c
sed 1d hosts/c/example.c | diff tmp/hosts/example.c -
tmp/hosts/example > tmp/hosts/example.txt
readme_block text | diff - tmp/hosts/example.txt

compile demo
tmp/hosts/demo > tmp/hosts/statement.txt
diff hosts/c/statement.txt tmp/hosts/statement.txt
expect_answer 2027-03-25 2027-03-30 0 "Covered."
expect_answer 2027-06-07 2027-06-10 1 "Refused: it takes 21:20 hours that approved vacation needs from 2027-08-17."
expect_answer 2027-09-06 2027-09-09 1 "Refused: leave runs out on 2027-09-09, and 8:00 hours would be uncovered."
expect_answer 2027-08-19 2027-08-23 2 "the request overlaps an approved vacation on 2027-08-19"

compile borrowing
tmp/hosts/borrowing > tmp/hosts/borrowing.txt
diff hosts/c/borrowing.txt tmp/hosts/borrowing.txt

compile tests
tmp/hosts/tests
