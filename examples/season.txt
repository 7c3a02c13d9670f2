# A made-up January. Try it with --on 2027-01-09.

competition League
competition Cup
competition Europe

threshold League, 3 yellows, 1 game, until 2027-01-31
threshold League, 6 yellows, 2 games
dismissal League, red, 3 games
reach League, red, Cup
reach League, second yellow, Cup

threshold Cup, 2 yellows, 1 game, every 2
amnesty Cup, 2027-01-10

threshold Europe, 3 yellows, 1 game, every 2

team Rovers
team City
team Town
team Atlético

player Ana Ruiz, Rovers
player Bo O'Neill, City
player Cleo Park, Town
player Dani Sow, Rovers
player Eva Lind, City

fixture E1, 2026-12-09, Europe, Rovers, Atlético
fixture L1, 2026-12-19, League, Rovers, Town
fixture C1, 2026-12-22, Cup, City, Town
fixture L2, 2026-12-26, League, City, Town
fixture L3, 2026-12-29, League, Town, Rovers
fixture L4, 2027-01-02, League, Rovers, City
fixture L5, 2027-01-05, League, Town, City
fixture L6, 2027-01-09, League, City, Rovers
fixture E2, 2027-01-13, Europe, Atlético, Rovers
fixture C2, 2027-01-16, Cup, Rovers, City
fixture L7, 2027-01-23, League, Town, Rovers
fixture L8, 2027-01-30, League, City, Town

card L1, Cleo Park, yellow
card C1, Eva Lind, yellow
card L2, Cleo Park, yellow
card L2, Bo O'Neill, yellow
card L3, Cleo Park, yellow
card L3, Dani Sow, red
card L4, Ana Ruiz, red
card L4, Bo O'Neill, yellow

rescind 2026-12-31, L3, Dani Sow, red
postpone L5
transfer 2027-01-20, Cleo Park, City
rescind 2027-01-06, L4, Ana Ruiz, red, 1 game
