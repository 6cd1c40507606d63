SELECT u.name FROM users u WHERE u.id IN (1, 2, 3)
select who.name from users as who where who.id in (-7) -- from the admin page
INSERT INTO logins (email, at) VALUES ('ann@example.com', now()), ('bo@example.com', now())
SELECT x.name FROM users x WHERE x.id IN ($1, $2);
insert into logins(email,at) values('cy@example.com',NOW())
UPDATE accounts SET balance = balance -25, note = 'the log cut this o
