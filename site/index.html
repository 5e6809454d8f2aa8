<!doctype html>
<html lang="en">
<head>
  <meta charset="utf-8">
  <meta name="viewport" content="width=device-width, initial-scale=1">
  <title>No Surprises</title>
  <!-- The seat has to be dark before the rest of this has come, and layout.stet then keeps it so.
       Stet may hide the document while it loads, which would leave the browser's white. -->
  <style>
    @media screen {
      html.in-seat { display: block !important; color-scheme: dark; background: #000 }
      html.in-seat[hidden] > body { display: none }
    }
  </style>
  <script>
    { // This is `is_seat`, from src/guide_address.stet.
      const parts = location.pathname.split("/").filter(part => part != "")
      document.documentElement.classList.toggle("in-seat", parts.length == 3 && parts[0] == "shows" && parts[2] == "follow")
    }
  </script>
  %SCRIPTS%
  %STYLES%
</head>
<body></body>
</html>
