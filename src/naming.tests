test name_of_file {
  "/srv/indexer"               => "indexer"
  "/srv/indexer (deleted)"     => "indexer"
  "/srv/a-very-long-file-name" => "a-very-long-fil"
  "/srv/fourteen-bytesé"       => "fourteen-bytes\u{fffd}"
}
