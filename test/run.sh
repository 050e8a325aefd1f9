#!/bin/sh
# Tests the output and exit codes of the built program, $PROGRAM. It runs in an empty folder.
set -eu

# Runs a command, saves what it prints in the files out and err, and checks its exit code.
expect_exit() {
  expected_code=$1
  shift
  code=0
  "$@" > out 2> err || code=$?
  if [ "$code" != "$expected_code" ]; then
    echo "$*: expected exit code $expected_code, but got $code: $(cat err)"
    exit 1
  fi
}

expect_text() {
  grep -qF -- "$2" "$1" || { echo "expected '$2' in $1, but got: $(cat "$1")"; exit 1; }
}

cat > orders.csv <<END
seller_id,seller_name,category,date,orders,returns
S-17,Işık Moda,Giyim,2026-11-01,100,21
S-23,İpek Butik,Giyim,2026-11-01,9900,979
END

umask 022
mkdir report
expect_exit 0 "$PROGRAM" orders.csv --as-of 2026-12-31 --out report
expect_text out '1 of 2 sellers flagged'
expect_text report/sellers.csv 'S-17,Işık Moda,flagged'

# Only the user who ran it can read what it saved.
for file in report/overview.svg report/sellers.csv report/private/S-17.svg; do
  ls -l "$file" > mode
  expect_text mode '-rw-------'
done

expect_exit 3 "$PROGRAM" orders.csv --as-of 2026-12-31 --out report
expect_text err 'already exists'

# A trade name may serve as an identifier, and its letters take six bytes each in a file's name.
firm='ÖZGÜR ÇİÇEKÇİLİK ZÜCCACİYE İNŞAAT TURİZM GIDA TEKSTİL MAĞAZACILIK İÇ VE DIŞ TİCARET'
echo "$firm İTHALAT İHRACAT SANAYİ LİMİTED ŞİRKETİ,,Giyim,2026-11-01,10,1" >> orders.csv
expect_exit 0 "$PROGRAM" orders.csv --as-of 2026-12-31 --out long
expect_text long/private/%c3%96ZG*.svg "$firm"

expect_exit 2 "$PROGRAM" missing --as-of 2026-12-31 --out other
expect_text err 'no such file or folder'

expect_exit 0 "$PROGRAM" --help
expect_text out usage
