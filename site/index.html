<!doctype html>
<html lang="en">
<head>
  <meta charset="utf-8">
  <meta name="viewport" content="width=device-width, initial-scale=1">
  <meta name="description" content="Find the seats from which a Deaf attendee can see the interpreter, the speaker and the screen in one glance.">
  <title>Where the Interpreter Stands</title>
  %SCRIPTS%
  %STYLES%
</head>
<body></body>
</html>
