primary ben 2027-01-01T08:00Z 2027-01-04T08:00Z
backup dev 2027-01-01T08:00Z 2027-01-04T08:00Z
primary ana 2027-01-04T08:00Z 2027-01-07T08:00Z
backup cho 2027-01-04T08:00Z 2027-01-07T08:00Z
primary eve 2027-01-07T08:00Z 2027-01-10T08:00Z
backup ana 2027-01-07T08:00Z 2027-01-10T08:00Z
primary cho 2027-01-10T08:00Z 2027-01-13T08:00Z
backup ben 2027-01-10T08:00Z 2027-01-13T08:00Z
