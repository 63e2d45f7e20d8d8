# Reviews

## 2027-01-08, at 9a9173c: no bug found

### What I tried
- 6,000 random files with nested groups, all four types and checks with words, against a model
  written for this review. It looked for ties by trying paths, and agreed on all 645 rejections. On
  394,000 requests to the others, it agreed with the trace's verdict and steps, and with the printed
  code's calls and their arguments.
- About 40 lines by hand around a word: spaces, doubled and unclosed brackets, `#`, a word that's
  missing, spare or repeated, and words such as `None`, `007`, `..` and `request`.
- A byte order mark and CR LF in both inputs, a link, a pipe, a folder, bytes that aren't UTF-8,
  closed input and output, and the output of `list` given to `trace`.
- 100,000 routes with a word each, 100,000 errors, 100,000 warnings, a word of 1 MB and a step with
  3,000 needs. Each command took under a second.

### For the owner to decide
README.md or NOTES.md names each of these, so none counts as a bug. I saw each one, and each could
hurt. The worst come first.

1. **A check can say no, and the handler still runs.** With `step sign_in provides user, session`
   and `GET / -> page check sign_in`, returning `(None, None)` for a guest serves the page. With
   just `provides user`, None is refused, so adding a second value opens the page without a warning.
   A single value of `""`, `0` or `[]` passes too, as does an exception that's returned, not raised.
2. **A misspelling lets the URL say who's signed in.** This file is accepted without a warning, and
   `GET /p/root` gives `admin` the user `"root"`:

       step sign_in provides usr
       step admin needs user
       check sign_in
       GET /p/{user:text} -> h check admin

3. **Another spelling of an id gets around a group's check.** Take `GET /files/{name:path}`, and a
   `group /files/by_id/{id:int}` with a check and a route. `/files/by_id/7/a` is checked, but
   `/files/by_id/07/a` reaches the outer handler as `by_id/07/a`, with no check.
4. **A route outside a group can take a path from it, with no check.** With `GET /{p:text}` in a
   checked `group /admin`, a `GET /admin/x` just below the closing brace wins `/admin/x`. `list`
   shows that it has no steps, but nothing warns of it.
5. **A check under `@contextmanager` never runs,** if it provides one value. One whose body always
   raises let the handler run.
6. **A value isn't a safe file name.** A text parameter got `/etc/passwd` from `%2Fetc%2Fpasswd`. A
   path parameter got `..\secret`, `C:/x` and a NUL. On Windows, such a name can leave its folder.
7. **A route's word adds to its group's.** Under `check limit(100)`, a route with
   `check limit(1000)` runs both, so it can't raise the limit. This is NOTES.md's open question.
8. **A file can be rejected though each request has one winner.** `/a/{p:path}` and
   `/{x:text}/b/{q:path}` still tie beside `/a/b/{t:text}` and `/a/b/{t:text}/{r:path}`, which cover
   all that they share. The error does name the one route that would settle it.
9. **The search for ties is quadratic.** 50,000 pages at both `/page` and `/{lang:text}/page` took
   48 s here, and 5,000 took 0.2 s.

## 2027-01-08, second review, at fbf95ed: one bug, of speed

I looked where the review above didn't, and found no wrong answer.

### What I tried
- 24,000 damaged files (stray characters, cut short, lines moved or doubled), against a grammar
  written for this review. None panicked, and the 2,960 that were accepted lost no route or check.
- The build from before words, at ca42c7b. It gave the same bytes from all three commands for the
  2,225 of those files that it accepts. On three large files, today's takes 0.9 to 1.2 times as long.
- 1,500 random files, most of them 37 to 84 segments deep, each in two orders. On 350,000 requests,
  with odd ints, uuids and escapes, both orders' traces agreed with the printed code. I also added
  the route that a tie's error asks for, 193 times, and it never asked for the same one again.
- A file twice over, one inside another's group, UTF-16, an empty file, a bad request among good
  ones, a full disk, a limit on file size, and a slow reader on a non-blocking pipe.
- Other shapes of large file: locales, slugs beside user names, and crossed routes under a
  parameter. Each took under a second, but for the one below.

### Bug: 2,048 routes take two and a half minutes
**Input.** A search page with filters in its path, each of which is a value or the literal `all`:

    GET /cars/{make:text}/{model:text} -> search
    GET /cars/{make:text}/all          -> search
    GET /cars/all/{model:text}         -> search
    GET /cars/all/all                  -> search

Every combination is written, as the errors about ties tell you to. This makes it for 11 filters:

    python3 -c '
    import itertools
    for alls in itertools.product([0, 1], repeat=11):
        parts = ["all" if a else "{f%d:text}" % i for i, a in enumerate(alls)]
        print("GET /cars/" + "/".join(parts) + " -> search")' > cars.routes
    tmp/main list cars.routes

**The right answer** is the list, in a few seconds at most. README.md says that 100,000 routes take
about a second, and that where literals face parameters the time is quadratic, with 10,000 routes in
0.3 s. The only cube that it names is for path parameters, and this file has none.

**What it did.** It accepted the file and listed its routes, but twice the routes took eight times
as long:

| Filters | Routes | `list` |
|-|-|-|
| 8 | 256 | 0.3 s |
| 9 | 512 | 2.5 s |
| 10 | 1,024 | 19 s |
| 11 | 2,048 | 154 s |

With 10 filters, `code` took 17 s, and so did a trace of one request. It isn't new: ca42c7b is as
slow. It takes a generated file, so few will meet it. An earlier ticket said to leave the speed on
huge files as it is, but these files aren't huge.

### For the owner to decide
These are new to the list above. Each follows from a rule in README.md or NOTES.md, so none counts
as a bug. I saw each one. The worst come first.

1. **An escaped slash gets around a guarded folder.** Take a checked `group /files/private`, and an
   open `GET /files/{name:text}`. `/files/private%2Ftax.pdf` gives the open handler
   `private/tax.pdf`, with no check. A path parameter refuses that, but a text one doesn't.
2. **So do capitals.** With an open `GET /files/{name:path}` in its place, `/files/PRIVATE/tax.pdf`
   gives it `PRIVATE/tax.pdf`. On a disk that ignores case, that's the guarded file.
3. **The URL can tell a handler who's signed in.** With `sign_in` providing `user` in some other
   group, `GET /edit/{user:text} -> edit needs user` has no warning, and `/edit/root` gives `"root"`.
4. **A trace's first line hides an unseen character.** With U+200B inside `health`, it reads as
   `GET /health -> 404 unknown path`, with no row to say why. A byte order mark on a later line of
   input, as from joining two files, reads as `GET /health -> 405 unsupported method (allowed: GET)`.
