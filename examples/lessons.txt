# Sam's lessons

2027-01-02 09:00 moving-off introduced
2027-01-02 09:05 moving-off failure  assisted
2027-01-02 09:10 moving-off success  prompted
2027-01-02 09:15 moving-off success  unaided
2027-01-02 09:20 moving-off success  unaided
2027-01-02 09:30 mirrors    success  unaided
2027-01-02 09:40 mirrors    success  unaided traffic

2027-01-03 16:00 hill-start success  unaided
2027-01-03 16:00 hill-start success  unaided  # entered twice
2027-01-03 16:10 hill-start success  unaided rain
2027-01-03 16:20 junction   success  unaided rain
2027-01-03 16:30 junction   success  unaided traffic
2027-01-03 16:40 junction   success  unaided traffic
2027-01-03 16:50 roundabout success  unaided traffic
2027-01-03 17:30 roundabout success  unaided dark

2027-01-05 10:00 mirrors    critical assisted traffic  # pulled out in front of a cyclist
2027-01-05 10:15 mirrors    success  unaided
2027-01-05 10:25 junction   success  unaided traffic
