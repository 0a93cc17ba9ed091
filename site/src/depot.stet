// The fleet's records, as they're kept in this browser.
import storage
import ./rules/eelbrook { eelbrook }

live saved = storage.slot("fleet", eelbrook)

pub live fleet = @saved.value
