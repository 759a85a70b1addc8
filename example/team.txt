# Turns change hands every day at 09:00 in Berlin's winter.
handover 2027-01-04T09:00+01:00 1d

person ana +01:00  # Berlin
clock ana 2027-03-28T02:00+01:00 +02:00
person ben -08:00  # Seattle
clock ben 2027-03-14T02:00-08:00 -07:00
person cho +09:00  # Seoul
person dev +05:30  # Pune
person eve -03:00  # Recife

holiday 2027-01-01
holiday 2027-01-14 dev

# What has happened since the calendar was published.
leaves eve 2027-01-08
away ana 2027-01-09 2027-01-10
away cho 2027-01-11T13:00+09:00 2027-01-12T18:00+09:00
