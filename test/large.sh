#!/bin/sh
# Runs a dig far larger than any real one through the built program, $PROGRAM.
set -eu

cat > quote.json <<'END'
{
  "band_percent": 20,
  "items": [{"code": "P1", "kind": "pit", "unit": "each", "quantity": 1000, "m3_per_unit": 0.4,
             "m3_up_to": 0.5, "price": {"rate": 85, "labor": 60, "fixed": 25}}],
  "finds": [{"code": "M1", "material": "pottery", "pieces": 500, "kg": 10, "kg_per_box": 5,
             "cleaning": {"rate": 22, "labor": 18, "fixed": 4},
             "reporting": {"rate": 1.1, "labor": 0.8, "fixed": 0.3},
             "storage": {"rate": 95, "labor": 70, "fixed": 25}}],
  "comparable": {"groups": [["pit", "posthole"]]}
}
END

awk 'BEGIN {
  print "feature,kind,length,width,depth"
  for (i = 0; i < 100000; i++) print "F" i ",pit,1,1,0.4"
  for (i = 0; i < 20000; i++) print "Q" i ",pit,1.5,1,0.4"
  for (i = 0; i < 20000; i++) print "G" i ",posthole,1,0.5,0.4"
  for (i = 0; i < 20000; i++) print "H" i ",kiln,2,2,1"
}' > features.csv

awk 'BEGIN {
  print "bag,material,pieces,kg"
  for (i = 0; i < 100000; i++) print "B" i ",pottery,5,0.1"
  for (i = 0; i < 10000; i++) print "C" i ",oddity " i ",1,0.1"
}' > finds.csv

# Pits 6,025,000, pits over the size limit 1,800,000, postholes 600,000, cleaning 180,040,
# reporting 400,150 and storage 140,050.
"$PROGRAM" quote.json features.csv finds.csv --records > account.txt
tail -n 1 account.txt | tr -s ' ' > total
echo 'Total 85,960.00 9,145,240.00 +9,059,280.00 and 50,000 unpriced lines' | diff - total

"$PROGRAM" quote.json features.csv finds.csv --json > account.json
grep -qF '"revised": 9145240.00' account.json

awk 'BEGIN {
  print "agreement,work,covers,unit,price,kg_per_box"
  print "R,excavation,kiln,m3,10,"
  for (i = 0; i < 10000; i++) print "S" i ",excavation,H" i ",sum,100,"
  for (i = 0; i < 10000; i++) print "T" i ",cleaning,oddity " i ",kg,20,"
  for (i = 0; i < 10000; i++) print "U" i ",reporting,oddity " i ",sum,3,"
  for (i = 0; i < 10000; i++) print "V" i ",storage,oddity " i ",box,5,0.06"
}' > agreed.csv

grep -qE '^kiln +20,000 +40,000 +80,000 +80,000$' account.txt

# Kilns by the rate 400,000 and by sums 1,000,000, cleaning 20,000, reporting 30,000 and storage
# 100,000.
"$PROGRAM" quote.json features.csv finds.csv --agreed agreed.csv --final > final.txt
head -n 1 final.txt | grep -qx 'Final account'
tail -n 1 final.txt | tr -s ' ' > total
echo 'Total 85,960.00 10,695,240.00 +10,609,280.00' | diff - total

# Nine in ten of the quoted pits and bags are recorded under other names, which changes nothing.
also=$(awk 'BEGIN { for (i = 1; i < 1000; i++) printf "%s\"name %d\"", (i > 1 ? ", " : ""), i }')
sed -E "s/\"code\": \"(P1|M1)\",/& \"also\": [$also],/" quote.json > also.json
for register in features finds; do
  awk -F, -v OFS=, '/^[FB]/ && NR % 10 { $2 = "name " NR % 1000 } 1' $register.csv > "also_$register.csv"
done

"$PROGRAM" also.json also_features.csv also_finds.csv --records > also.txt
cmp account.txt also.txt
