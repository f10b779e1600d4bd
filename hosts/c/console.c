// The admin console of a pretend storage daemon. It reads lines from standard input, and prints what
// each would do. A line that ends in ? gets its completions instead. It only keeps its volumes' names.
#define _POSIX_C_SOURCE 200809L
#include <ctype.h>
#include <inttypes.h>
#include <stdio.h>
#include <stdlib.h>
#include <string.h>

#include "acg.h"

// The library's strings have a size, and no zero byte at the end.
#define TEXT(literal) {literal, sizeof literal - 1, 0}
#define STR(literal) ((acg_Str){literal, sizeof literal - 1})
#define PRINTED(text) (int)(text).size, (text).data

enum { VOLUME_CREATE, VOLUME_DESCRIBE, VOLUME_DELETE, DISK_LOCATE, HELP, QUIT };

static const acg_Definition definitions[] = {
  {.id = VOLUME_CREATE,
   .usage = TEXT("volume create <name> <size:size> {[thin | thick] [replicas <count:1..8>]}"),
   .summary = TEXT("Makes a volume.")},
  {.id = VOLUME_DESCRIBE,
   .usage = TEXT("volume describe <name:@volumes>"),
   .summary = TEXT("Shows a volume's state.")},
  {.id = VOLUME_DELETE,
   .usage = TEXT("volume delete <name:@volumes> [--force]"),
   .summary = TEXT("Deletes a volume and its data."),
   .is_destructive = true},
  {.id = DISK_LOCATE,
   .usage = TEXT("disk <bay:0..23>... locate [on | off]"),
   .summary = TEXT("Turns the lights of disk bays on or off.")},
  {.id = HELP, .usage = TEXT("help [<word>...]"), .summary = TEXT("Lists the commands that begin with these words.")},
  {.id = QUIT, .usage = TEXT("quit"), .summary = TEXT("Closes the console.")},
};

static acg_Bytes as_bytes(acg_Str text) { return (acg_Bytes){(const uint8_t *)text.data, text.size}; }

static void create_volume(acg_Lists *lists, const acg_Command *command) {
  acg_Str name = acg_Command_text(command, STR("name")).value;
  if (!acg_Lists_add(lists, STR("volumes"), as_bytes(name))) {
    printf("%.*s already exists\n", PRINTED(name));
    return;
  }

  int64_t size = acg_Command_number(command, STR("size")).value;
  acg_IntOrNone count = acg_Command_number(command, STR("count"));
  const char *kind = acg_Command_has_keyword(command, STR("thin")) ? "thin" : "thick";
  printf("creating %.*s: %" PRId64 " bytes, %s, replicas: %" PRId64 "\n", PRINTED(name), size, kind,
         count.is_some ? count.value : 1);
}

// A value that's repeated has an argument for each time.
static void locate_disks(const acg_Command *command) {
  const char *state = acg_Command_has_keyword(command, STR("off")) ? "off" : "on";
  for (size_t i = 0; i < command->arguments.size; i++) {
    const acg_Value *value = &command->arguments.data[i].value;
    if (value->kind == acg_Value_number) printf("bay %" PRId64 "'s light is %s\n", value->number, state);
  }
}

// Returns the line up to the end of its first word.
static acg_Bytes first_word(acg_Bytes line) {
  size_t at = 0;
  while (at < line.size && isblank(line.data[at])) at++;
  while (at < line.size && !isblank(line.data[at])) at++;
  return (acg_Bytes){line.data, at};
}

// The grammar decides, since `help` may be abbreviated.
static bool begins_with_help(const acg_Grammar *grammar, acg_Bytes line) {
  acg_CommandOrMistake parsed = acg_Grammar_parse(grammar, first_word(line));
  if (parsed.kind == acg_CommandOrMistake_failed) {
    acg_drop_Mistake(&parsed.failed);
    return false;
  }

  bool is_help = parsed.ok.id == HELP;
  acg_drop_Command(&parsed.ok);
  return is_help;
}

// Prints the same usage lines that the parser was compiled from, so the two can't drift apart.
static void help(const acg_Grammar *grammar, acg_Bytes line) {
  // The topic is what follows the line's first word.
  size_t start = first_word(line).size;
  acg_Bytes topic = {line.data + start, line.size - start};

  // If that's `help` again, any readable words may follow it. <word> takes those once their dashes are hidden.
  uint8_t *undashed = NULL;
  if (begins_with_help(grammar, topic)) {
    if (!(undashed = malloc(topic.size))) abort();
    for (size_t at = 0; at < topic.size; at++) undashed[at] = topic.data[at] == '-' ? '_' : topic.data[at];
    topic.data = undashed;
  }

  acg_DefinitionListOrMistake found = acg_Grammar_help(grammar, topic);
  free(undashed);
  if (found.kind == acg_DefinitionListOrMistake_failed) {
    printf("%.*s\n", PRINTED(found.failed.message));
    acg_drop_Mistake(&found.failed);
    return;
  }

  for (size_t i = 0; i < found.ok.size; i++) {
    const acg_Definition *definition = &found.ok.data[i];
    printf("%.*s\n    %.*s%s\n", PRINTED(definition->usage), PRINTED(definition->summary),
           definition->is_destructive ? " It has to be typed in full." : "");
  }
  acg_drop_DefinitionList(&found.ok);
}

// Returns false if the console should close.
static bool carry_out(const acg_Grammar *grammar, acg_Lists *lists, acg_Bytes line, const acg_Command *command) {
  switch (command->id) {
  case VOLUME_CREATE:
    create_volume(lists, command);
    break;
  case VOLUME_DESCRIBE: {
    acg_Str name = acg_Command_text(command, STR("name")).value;
    printf("describing %.*s\n", PRINTED(name));
    break;
  }
  case VOLUME_DELETE: {
    acg_Str name = acg_Command_text(command, STR("name")).value;
    bool is_forced = acg_Command_has_keyword(command, STR("--force"));
    acg_Lists_remove(lists, STR("volumes"), as_bytes(name));
    printf("deleting %.*s%s\n", PRINTED(name), is_forced ? ", by force" : "");
    break;
  }
  case DISK_LOCATE:
    locate_disks(command);
    break;
  case HELP:
    help(grammar, line);
    break;
  case QUIT:
    return false;
  }
  return true;
}

// Underlines the word that went wrong, with one column for each UTF-8 character.
static void show_mistake(acg_Bytes line, const acg_Mistake *mistake) {
  for (int64_t at = 0; at < mistake->end; at++) {
    if ((line.data[at] & 0xc0) == 0x80) continue;
    putchar(at >= mistake->start ? '^' : line.data[at] == '\t' ? '\t' : ' ');
  }
  if (mistake->start == mistake->end) printf(" ^");
  printf("\n%.*s\n", PRINTED(mistake->message));
}

static void complete(const acg_Grammar *grammar, const acg_Lists *lists, acg_Bytes line) {
  acg_CompletionsOrMistake found = acg_Grammar_complete_with(grammar, line, lists);
  if (found.kind == acg_CompletionsOrMistake_failed) {
    show_mistake(line, &found.failed);
    acg_drop_Mistake(&found.failed);
    return;
  }

  printf("next:");
  for (size_t i = 0; i < found.ok.keywords.size; i++) printf(" %.*s", PRINTED(found.ok.keywords.data[i]));
  for (size_t i = 0; i < found.ok.placeholders.size; i++) printf(" %.*s", PRINTED(found.ok.placeholders.data[i]));
  for (size_t i = 0; i < found.ok.names.size; i++) printf(" %.*s", PRINTED(found.ok.names.data[i]));
  printf("\n");
  acg_drop_Completions(&found.ok);
}

static bool run(const acg_Grammar *grammar, acg_Lists *lists, acg_Bytes line) {
  acg_CommandOrMistake parsed = acg_Grammar_parse_with(grammar, line, lists);
  if (parsed.kind == acg_CommandOrMistake_failed) {
    bool is_blank = parsed.failed.problem == acg_Problem_incomplete && parsed.failed.word == 0;
    if (parsed.failed.problem == acg_Problem_unknown_word && begins_with_help(grammar, line)) {
      // <word> takes no unquoted dash, but the command that's asked about may.
      help(grammar, line);
    } else if (!is_blank) {
      show_mistake(line, &parsed.failed);
    }
    acg_drop_Mistake(&parsed.failed);
    return true;
  }

  bool goes_on = carry_out(grammar, lists, line, &parsed.ok);
  acg_drop_Command(&parsed.ok);
  return goes_on;
}

// Returns the line without any of these bytes at its end.
static acg_Bytes trimmed(acg_Bytes line, const char *bytes) {
  while (line.size > 0 && memchr(bytes, line.data[line.size - 1], strlen(bytes))) line.size--;
  return line;
}

int main(void) {
  acg_DefinitionSlice all = {definitions, sizeof definitions / sizeof *definitions};
  acg_GrammarOrGrammarError compiled = acg_Grammar_compile(all);
  if (compiled.kind == acg_GrammarOrGrammarError_failed) {
    fprintf(stderr, "%.*s: at byte %" PRId64 ": %.*s\n", PRINTED(definitions[compiled.failed.definition].usage),
            compiled.failed.offset, PRINTED(compiled.failed.message));
    acg_drop_GrammarError(&compiled.failed);
    return 1;
  }

  acg_Lists lists;
  acg_Lists_new(&lists);

  char *buffer = NULL;
  size_t capacity = 0;
  ssize_t size;
  while ((size = getline(&buffer, &capacity, stdin)) > 0) {
    // A comment may have a ? of its own, or follow one.
    acg_blank_comments((acg_MutableBytes){(uint8_t *)buffer, (size_t)size});

    // A line with a CR before its final break is parsed whole, and so refused. Cutting it short could hide that.
    acg_Bytes line = trimmed((acg_Bytes){(const uint8_t *)buffer, (size_t)size}, "\r\n");
    bool is_one_line = !memchr(line.data, '\r', line.size);

    // A blank mustn't hide a final ?, or the question would be carried out as a command.
    if (is_one_line) line = trimmed(line, " \t");
    if (is_one_line && line.size > 0 && line.data[line.size - 1] == '?') {
      complete(&compiled.ok, &lists, (acg_Bytes){line.data, line.size - 1});
    } else if (!run(&compiled.ok, &lists, line)) {
      break;
    }
    fflush(stdout);
  }

  free(buffer);
  acg_drop_Lists(&lists);
  acg_drop_Grammar(&compiled.ok);
}
