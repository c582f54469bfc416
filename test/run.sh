#!/bin/sh
# Runs the built program, $PROGRAM, on fifty years of service with every figure at its limit.
set -eu

python3 - > records.json <<'PYTHON'
import json

most = 1_000_000_000
terms = dict(monthly_wage=most, overtime_rate=most, leave_days=30, termination_days=3660)
years = range(2000, 2050)
months = [f"{year}-{month:02}-01" for year in years for month in range(1, 13)]
print(json.dumps(dict(
    seafarer="Ana",
    currency="USD",
    service=dict(joined="2000-01-01", left="2049-12-31", ending="ship_lost", rank="AB"),
    contracts=[
        dict(name=day, signed=day, until="2050-06-30", rank="AB", terms=terms, **{"from": day})
        for day in months[::6]
    ],
    minimums=[dict(name=day, rank="AB", terms=terms, **{"from": day}) for day in months[::12]],
    overtime=[dict(date="2000-01-01", until="2049-12-31", hours=24 * 18263)],
    transfers=[dict(reference=day, date=day, amount=most) for day in months],
)))
PYTHON

# In billions: 600 of wages, 600 of leave pay, 438,312 of overtime and 122 of termination pay.
"$PROGRAM" --json records.json > account.json
grep -q '"total": 439634000000000.00' account.json
grep -q '"missing_transfers": 600000000000.00' account.json

"$PROGRAM" records.json > statement.txt
grep -q 'Still owed  *439,634,000,000,000.00' statement.txt

# Ten days of service, under fifty years of monthly extensions that were all signed in advance. Each
# has a temporary twin for a rank with no minimum, and the last follows a gap.
python3 - > chain.json <<'PYTHON'
import json

records = json.load(open("records.json"))
terms = records["minimums"][0]["terms"]
months = [f"{year}-{month:02}" for year in range(2000, 2050) for month in range(1, 13)]
chain = [
    dict(name=month, signed="2000-01-01", until=f"{month}-28", rank="AB", terms=terms)
    | {"from": f"{month}-01"}
    for month in months + ["2050-02"]
]
twins = [version | dict(rank="A.B.", temporary=True) for version in chain]
records["service"]["left"] = "2000-01-10"
print(json.dumps(records | dict(contracts=chain + twins, overtime=[])))
PYTHON

"$PROGRAM" chain.json > statement.txt
grep -q '^The contract was to end on 2049-12-28.$' statement.txt
test "$(grep -c "this version's rank has no minimum" statement.txt)" = 601

# Just the first version and its twin govern a day.
test "$(grep -cE '^[0-9]{4}-[0-9]{2} +2000-01-01 ' statement.txt)" = 1200

# Fifty years again, after an earlier voyage, and with the wage cut on the day before the last. One
# transfer has 100,000 receipts, and then has the first of them again.
python3 - <<'PYTHON'
import json

records = json.load(open("records.json"))
first = records["contracts"][0]
low = first["terms"] | dict(monthly_wage=600)
old = first | dict(name="Old", signed="1999-01-01", until="1999-12-17", **{"from": "1999-01-01"})
cut = first | dict(name="Cut", signed="2049-12-30", terms=low, **{"from": "2049-12-30"})
receipts = [dict(date="2000-01-01", amount=1, evidence=f"line {line}") for line in range(100_000)]
records["contracts"] += [old, cut]
records["minimums"] = [minimum | dict(terms=low) for minimum in records["minimums"]]
records["transfers"][0]["receipts"] = receipts
json.dump(records, open("cut.json", "w"))
receipts.append(receipts[0])
json.dump(records, open("repeat.json", "w"))
PYTHON

"$PROGRAM" cut.json > statement.txt
grep -q '^Old  *1999-01-01  1999-01-01  1999-12-17$' statement.txt
grep -q '^The terms that held until 2049-12-29 would have given 122,000,000,000.00' statement.txt
grep -q 'Less received at home  *100,000.00' statement.txt

code=0
"$PROGRAM" repeat.json > out 2> err || code=$?
test "$code" = 1
test ! -s out
grep -q "has a receipt of 2000-01-01 that's entered twice" err

# Fifty years of daily rates for three currencies, and a transfer on each day with a receipt in each.
python3 - > rates.json <<'PYTHON'
import datetime, json

records = json.load(open("records.json"))
most = 1_000_000_000
days = [str(datetime.date(2000, 1, 1) + datetime.timedelta(count)) for count in range(18263)]
receipts = [
    dict(currency="LOW", amount=50_000),
    dict(currency="HIGH", amount=most, paid_rate=0.0001),
    dict(currency="PHP", amount=580_000_000),
]
rates = dict(LOW=0.0001, HIGH=10_000_000, PHP=58)
print(json.dumps(records | dict(
    rates=[
        dict(currency=currency, date=day, rate=rate, source="Central bank")
        for day in days for currency, rate in rates.items()
    ],
    transfers=[
        dict(
            reference=day, date=day, amount=most, fee=dict(amount=1_000_000),
            receipts=[receipt | dict(date=day, evidence="passbook") for receipt in receipts],
        )
        for day in days
    ],
)))
PYTHON

# Of each transfer, 510,000,100 is received and 488,999,900 is lost.
"$PROGRAM" rates.json > statement.txt
grep -q 'Less received at home  *9,314,131,826,300.00' statement.txt
grep -q 'of which fees  *18,263,000,000.00' statement.txt
grep -q 'of which losses on exchange  *8,930,605,173,700.00' statement.txt
"$PROGRAM" --json rates.json > account.json
grep -q '"improper_deductions": 8948868173700.00' account.json

# The same claim in another currency, just within the limit and then far beyond it.
ask_for() {
  python3 - "$1" > asking.json <<'PYTHON'
import json, sys

records = json.load(open("rates.json"))
records["rates"].append(dict(currency="NEAR", date="2049-12-24", rate=2.323852, source="Post"))
print(json.dumps(records | dict(claim_in=dict(currency=sys.argv[1], date="2049-12-31"))))
PYTHON
}

ask_for NEAR
"$PROGRAM" asking.json > converted.txt
head -n -9 converted.txt | cmp - statement.txt
tail -n 8 converted.txt | grep -q '^Still owed  *999,999,686,295,189.09$'

ask_for HIGH
code=0
"$PROGRAM" asking.json > out 2> err || code=$?
test "$code" = 1
test ! -s out
grep -q 'puts a figure beyond 1,000,000,000,000,000' err

code=0
echo '{' | "$PROGRAM" > out 2> err || code=$?
test "$code" = 1
test ! -s out
grep -q 'must be JSON' err

# A statement that couldn't be written mustn't pass for a whole one.
code=0
"$PROGRAM" records.json > /dev/full 2> err || code=$?
test "$code" = 3
grep -q 'the output is incomplete' err
