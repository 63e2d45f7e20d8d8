# Reviews

## 2027-01-08, at 9a9173c: no bug found

### What I tried
- 6,000 random files with nested groups, all four types and checks with words, against a model
  written for this review. It looked for ties by trying paths, and agreed on all 645 rejections. On
  394,000 requests to the others, it agreed with the trace's verdict and steps, and with the printed
  code's calls and their arguments.
- About 40 lines by hand around a word: spaces, doubled and unclosed brackets, `#`, a word that's
  missing, spare or repeated, and words such as `None`, `007`, `..` and `request`.
- A byte order mark and CR LF in both inputs, a link, a pipe, a folder, bytes that aren't UTF-8,
  closed input and output, and the output of `list` given to `trace`.
- 100,000 routes with a word each, 100,000 errors, 100,000 warnings, a word of 1 MB and a step with
  3,000 needs. Each command took under a second.

### For the owner to decide
README.md or NOTES.md names each of these, so none counts as a bug. I saw each one, and each could
hurt. The worst come first.

1. **A check can say no, and the handler still runs.** With `step sign_in provides user, session`
   and `GET / -> page check sign_in`, returning `(None, None)` for a guest serves the page. With
   just `provides user`, None is refused, so adding a second value opens the page without a warning.
   A single value of `""`, `0` or `[]` passes too, as does an exception that's returned, not raised.
2. **A misspelling lets the URL say who's signed in.** This file is accepted without a warning, and
   `GET /p/root` gives `admin` the user `"root"`:

       step sign_in provides usr
       step admin needs user
       check sign_in
       GET /p/{user:text} -> h check admin

3. **Another spelling of an id gets around a group's check.** Take `GET /files/{name:path}`, and a
   `group /files/by_id/{id:int}` with a check and a route. `/files/by_id/7/a` is checked, but
   `/files/by_id/07/a` reaches the outer handler as `by_id/07/a`, with no check.
4. **A route outside a group can take a path from it, with no check.** With `GET /{p:text}` in a
   checked `group /admin`, a `GET /admin/x` just below the closing brace wins `/admin/x`. `list`
   shows that it has no steps, but nothing warns of it.
5. **A check under `@contextmanager` never runs,** if it provides one value. One whose body always
   raises let the handler run.
6. **A value isn't a safe file name.** A text parameter got `/etc/passwd` from `%2Fetc%2Fpasswd`. A
   path parameter got `..\secret`, `C:/x` and a NUL. On Windows, such a name can leave its folder.
7. **A route's word adds to its group's.** Under `check limit(100)`, a route with
   `check limit(1000)` runs both, so it can't raise the limit. This is NOTES.md's open question.
8. **A file can be rejected though each request has one winner.** `/a/{p:path}` and
   `/{x:text}/b/{q:path}` still tie beside `/a/b/{t:text}` and `/a/b/{t:text}/{r:path}`, which cover
   all that they share. The error does name the one route that would settle it.
9. **The search for ties is quadratic.** 50,000 pages at both `/page` and `/{lang:text}/page` took
   48 s here, and 5,000 took 0.2 s.
