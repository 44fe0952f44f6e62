// Publishes a job to the real configurator, and reports what came of it.
import ./configurator { HttpConfigurator }
import ./job { Job }
import ./publish { Configurator, is_same_table, publish }
import ./reports { exit_code_for, report_acknowledged, report_active, report_failure }

// Returns the run's exit code.
pub fn publish_job(job: Job, take remote: HttpConfigurator) -> u8 {
  proved require not job.entries.is_empty()

  // The exit code is true to how publishing ended.
  claim (result == 0) == (publish returned _)
  claim every publish(_, _, _) failed failure { result == exit_code_for(failure) }

  // Only the real configurator's word makes a run succeed, and each upload is then reported.
  claim if result == 0 {
    HttpConfigurator.upload returned :stored(_)
      and HttpConfigurator.upload.calls.size == report_acknowledged.calls.size
      and (publish(chosen: none) called or HttpConfigurator.activate returned :active)
  }

  // Nothing is reported until the real configurator has said it.
  claim before report_active(_, _) { HttpConfigurator.activate returned :active }
  claim before report_acknowledged(table, id) {
    last HttpConfigurator.upload(_, sent) returned :stored(receipt)
      and is_same_table(sent, table)
      and receipt.id == id
  }

  with Configurator = remote {
    tables = job.tables()
    active = publish(
      tables,
      job.chosen,
      (table, id) => report_acknowledged(table, id),
    ) catch failure {
      return report_failure(failure)
    }

    if job.chosen is some(at) and active is some(id) { report_active(tables[at], id) }
  }

  0
}
